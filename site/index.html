<!doctype html>
<html lang="en">
<head>
  <meta charset="utf-8">
  <meta name="viewport" content="width=device-width, initial-scale=1">
  <title>The Back of Your Head</title>
  <meta name="description" content="On a tiny round world, a telescope looks all the way round to your own street party, ten years earlier with every lap.">
  <link rel="icon" href="/icon.svg">
  %SCRIPTS%
  %STYLES%
</head>
<body></body>
</html>
