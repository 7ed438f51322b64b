<!doctype html>
<html lang="en">
<head>
  <meta charset="utf-8">
  <meta name="viewport" content="width=device-width, initial-scale=1">
  <title>Ride Without a Speedometer</title>
  <meta name="description" content="Hold a bicycle at one speed while poplars, fog and open fields change how fast the world seems to move.">
  <link rel="icon" href="/icon.svg">
  %SCRIPTS%
  %STYLES%
</head>
<body></body>
</html>
