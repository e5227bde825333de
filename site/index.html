<!doctype html>
<html lang="en">
<head>
  <meta charset="utf-8">
  <meta name="viewport" content="width=device-width, initial-scale=1">
  <meta name="description" content="Turn the crank of a sealed gearbox, read its dials and deduce the teeth on every hidden wheel.">
  <link rel="icon" href="/icon.svg">
  <title>The Sealed Bicycle Gearbox</title>
  %SCRIPTS%
  %STYLES%
</head>
<body></body>
</html>
