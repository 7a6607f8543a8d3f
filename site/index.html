<!doctype html>
<html lang="en">
<head>
  <meta charset="utf-8">
  <meta name="viewport" content="width=device-width, initial-scale=1">
  <title>Cracking Words in the Ice</title>
  <meta name="description" content="Spell words to crack the sea ice, so that a bowhead whale and her calf can breathe.">
  <meta name="theme-color" content="#081c2b">
  <link rel="icon" href="/icon.svg">
  %SCRIPTS%
  %STYLES%
</head>
<body></body>
</html>
