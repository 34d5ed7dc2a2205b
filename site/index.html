<!doctype html>
<html lang="en">
<head>
  <meta charset="utf-8">
  <meta name="viewport" content="width=device-width, initial-scale=1">
  <title>The Cider Hill</title>
  <meta name="description" content="Plant a sloping orchard that works twice a year: for the bees in spring, and for the presses in fall.">
  <link rel="icon" href="/apple.svg">
  %SCRIPTS%
  %STYLES%
</head>
<body></body>
</html>
