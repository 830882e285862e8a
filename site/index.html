<!doctype html>
<html lang="en">
<head>
  <meta charset="utf-8">
  <meta name="viewport" content="width=device-width, initial-scale=1">
  <title>Kites and Darts Courtyard</title>
  <meta name="description" content="Pave around fountains with Penrose's kites and darts, where one tile can force hundreds more.">
  <link rel="icon" href="/icon.svg">
  %SCRIPTS%
  %STYLES%
</head>
<body></body>
</html>
