<!doctype html>
<html lang="en">
<head>
  <meta charset="utf-8">
  <meta name="viewport" content="width=device-width, initial-scale=1">
  <title>Boats on Rollers</title>
  <meta name="description" content="A puzzle: haul a fishing fleet up the beach on too few logs, before the storm comes.">
  <meta name="theme-color" content="#16222c">
  <link rel="icon" href="/icon.svg">
  %SCRIPTS%
  %STYLES%
</head>
<body></body>
</html>
