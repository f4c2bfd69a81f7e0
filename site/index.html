<!doctype html>
<html lang="en" class="dark">
<head>
  <meta charset="utf-8">
  <meta name="viewport" content="width=device-width, initial-scale=1">
  <meta name="description" content="Steer a worldwide delivery network through its day, without toppling one site onto the next.">
  <title>Where the Traffic Lands</title>
  %SCRIPTS%
  %STYLES%
</head>
<body></body>
</html>
