<!doctype html>
<html lang="en">
<head>
  <meta charset="utf-8">
  <!-- A phone's keyboard shrinks the window, or else it could push New district's warning off the top. -->
  <meta name="viewport" content="width=device-width, initial-scale=1, interactive-widget=resizes-content">
  <title>The Swiveling Signposts</title>
  <meta name="description" content="A gale has spun some of the signposts. Walk the lanes, compare the mileages, and set them right.">
  <link rel="icon" href="/icon.svg">
  %SCRIPTS%
  %STYLES%
</head>
<body></body>
</html>
