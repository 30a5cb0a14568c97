<!doctype html>
<html lang="en">
<head>
  <meta charset="utf-8">
  <meta name="viewport" content="width=device-width, initial-scale=1">
  <title>One Blurb, Many Screens</title>
  <meta name="description" content="Write one description of a program, and see the richest version that fits each television screen.">
  %SCRIPTS%
  %STYLES%
</head>
<body></body>
</html>
