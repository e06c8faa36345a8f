<!doctype html>
<html lang="en">
<head>
  <meta charset="utf-8">
  <meta name="viewport" content="width=device-width, initial-scale=1">
  <title>The Parade on the Seal</title>
  <meta name="description" content="Roll a carved cylinder over scraps of clay, and piece together its procession.">
  <link rel="icon" href="/seal.svg">
  %SCRIPTS%
  %STYLES%
</head>
<body></body>
</html>
