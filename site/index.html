<!doctype html>
<html lang="en">
<head>
  <meta charset="utf-8">
  <meta name="viewport" content="width=device-width, initial-scale=1">
  <title>Flowing Stretch</title>
  <meta name="description" content="A guided evening stretch that finds a way around whatever is sore today.">
  <meta name="theme-color" content="#171528">
  %SCRIPTS%
  %STYLES%
</head>
<body></body>
</html>
