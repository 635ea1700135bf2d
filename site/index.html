<!doctype html>
<html lang="en">
<head>
  <meta charset="utf-8">
  <meta name="viewport" content="width=device-width, initial-scale=1">
  <title>The Swiveling Signposts</title>
  <meta name="description" content="A gale has spun some of the signposts. Walk the lanes, compare the mileages, and set them right.">
  <link rel="icon" href="/icon.svg">
  %SCRIPTS%
  %STYLES%
</head>
<body></body>
</html>
