<!doctype html>
<html lang="en">
<head>
  <meta charset="utf-8">
  <meta name="viewport" content="width=device-width, initial-scale=1">
  <title>The Corkscrew Straw</title>
  <meta name="description" content="Bend a long clear straw, and send slugs of lemonade chasing through its loops.">
  <link rel="icon" href="/lemon.svg">
  %SCRIPTS%
  %STYLES%
</head>
<body></body>
</html>
