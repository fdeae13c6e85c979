<!doctype html>
<html lang="en">
<head>
  <meta charset="utf-8">
  <meta name="viewport" content="width=device-width, initial-scale=1">
  <title>Cutouts Near the Lamp</title>
  <meta name="description" content="A puzzle of paper, glass and shadows. Work out where the squares are, and watch them put on a play.">
  <meta name="theme-color" content="#120e1a">
  <link rel="icon" href="icon.svg">
  %SCRIPTS%
  %STYLES%
</head>
<body></body>
</html>
