<!doctype html>
<html lang="en">
<head>
  <meta charset="utf-8">
  <meta name="viewport" content="width=device-width, initial-scale=1">
  <meta name="description" content="A rhythm puzzle. Six drummers hand their patterns round a circle until everyone is playing the right part.">
  <meta name="theme-color" content="#130f1f">
  <link rel="icon" href="/icon.svg">
  <title>Pass the Beat Along</title>
  %SCRIPTS%
  %STYLES%
</head>
<body></body>
</html>
