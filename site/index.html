<!doctype html>
<html lang="en">
<head>
  <meta charset="utf-8">
  <meta name="viewport" content="width=device-width, initial-scale=1">
  <meta name="description" content="A logic puzzle on a frozen lake whose middle turns.">
  <title>The Ice Carousel</title>
  %SCRIPTS%
  %STYLES%
</head>
<body></body>
</html>
