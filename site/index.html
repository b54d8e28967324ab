<!doctype html>
<html lang="en">
<head>
  <meta charset="utf-8">
  <meta name="viewport" content="width=device-width, initial-scale=1">
  <title>Those Are Your Feet</title>
  <meta name="description" content="Cheer at the right instant to teach a wriggling baby to grab its own toes.">
  <link rel="icon" href="/icon.svg" type="image/svg+xml">
  %SCRIPTS%
  %STYLES%
</head>
<body></body>
</html>
