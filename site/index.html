<!doctype html>
<html lang="en">
<head>
  <meta charset="utf-8">
  <meta name="viewport" content="width=device-width, initial-scale=1">
  <title>The Hydra Pen</title>
  <meta name="description" content="Doodle a hydra, slash off its heads, and watch your own strokes grow back.">
  <link rel="icon" href="/sword.svg">
  %SCRIPTS%
  %STYLES%
</head>
<body></body>
</html>
