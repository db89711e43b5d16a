<!doctype html>
<html lang="en">
<head>
  <meta charset="utf-8">
  <meta name="viewport" content="width=device-width, initial-scale=1">
  <title>Find the Dark Asteroid</title>
  <meta name="description" content="Watch golf balls curve through empty space, then mark what bent their flight.">
  <meta name="theme-color" content="#070918">
  <link rel="icon" href="/icon.svg">
  %SCRIPTS%
  %STYLES%
</head>
<body></body>
</html>
