<!doctype html>
<html lang="en">
<head>
  <meta charset="utf-8">
  <meta name="viewport" content="width=device-width, initial-scale=1">
  <meta name="description" content="Paddle a canoe through river fog, guided by drums that know where you were a few moments ago.">
  <link rel="icon" href="/icon.svg">
  <title>The Drums Say Left</title>
  %SCRIPTS%
  %STYLES%
</head>
<body></body>
</html>
