<!doctype html>
<html lang="en">
<head>
  <meta charset="utf-8">
  <meta name="viewport" content="width=device-width, initial-scale=1">
  <title>Glaze the Winter Tree</title>
  <meta name="description" content="Drop freezing rain through a bare tree, and seal every berry in ice without snapping a branch.">
  <meta name="theme-color" content="#0d1840">
  <link rel="icon" href="/icon.svg">
  %SCRIPTS%
  %STYLES%
</head>
<body></body>
</html>
