<!doctype html>
<html lang="en">
<head>
  <meta charset="utf-8">
  <meta name="viewport" content="width=device-width, initial-scale=1">
  <title>The Courtier Cannot Go South</title>
  <meta name="description" content="A crayon courtier walks your words into an animated poster, and stays the night whenever a stroke points the unlucky way.">
  <link rel="icon" href="/cottage.svg">
  %SCRIPTS%
  %STYLES%
</head>
<body></body>
</html>
