<!doctype html>
<html lang="en">
<head>
  <meta charset="utf-8">
  <meta name="viewport" content="width=device-width, initial-scale=1">
  <title>The Third Melody</title>
  <meta name="description" content="Shift and flip two interlocking xylophone parts until their low notes join into a tune that neither player is playing.">
  <meta name="theme-color" content="#17110e">
  <link rel="icon" href="/icon.svg">
  %SCRIPTS%
  %STYLES%
</head>
<body></body>
</html>
