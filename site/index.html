<!doctype html>
<html lang="en">
<head>
  <meta charset="utf-8">
  <meta name="viewport" content="width=device-width, initial-scale=1">
  <title>The Dragon Counts Aloud</title>
  <meta name="description" content="A dragon counts coins into piles, and the digits and carries become melody, bass and drums.">
  <meta name="theme-color" content="#100c17">
  <link rel="icon" href="/coin.svg">
  %SCRIPTS%
  %STYLES%
</head>
<body></body>
</html>
