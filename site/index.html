<!doctype html>
<html lang="en">
<head>
  <meta charset="utf-8">
  <meta name="viewport" content="width=device-width, initial-scale=1">
  <meta name="description" content="Derive a theme's colors, check their contrast through translucent layers, and repair failures at the source.">
  <title>Theme Color State Grid</title>
  %SCRIPTS%
  %STYLES%
</head>
<body></body>
</html>
