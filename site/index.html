<!doctype html>
<html lang="en">
<head>
  <meta charset="utf-8">
  <meta name="viewport" content="width=device-width, initial-scale=1">
  <meta name="description" content="A patience game for mixtape makers. Every card has two songs, and side B plays your line in reverse.">
  <meta name="theme-color" content="#261e24">
  <link rel="icon" href="icon.svg" type="image/svg+xml">
  <title>Both Sides of the Tape</title>
  %SCRIPTS%
  %STYLES%
</head>
<body></body>
</html>
