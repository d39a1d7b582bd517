<!doctype html>
<html lang="en">
<head>
  <meta charset="utf-8">
  <meta name="viewport" content="width=device-width, initial-scale=1">
  <title>Last Colors Before Dawn</title>
  <meta name="description" content="Run home across a street where paint is solid only under light that it can reflect.">
  <meta name="theme-color" content="#100d26">
  <link rel="icon" href="/icon.svg">
  %SCRIPTS%
  %STYLES%
</head>
<body></body>
</html>
