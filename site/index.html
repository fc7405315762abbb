<!doctype html>
<html lang="en">
<head>
  <meta charset="utf-8">
  <meta name="viewport" content="width=device-width, initial-scale=1">
  <title>Guitar Near the Amplifier</title>
  <meta name="description" content="Dangle an electric guitar in front of its amplifier, and play the feedback at a civil volume.">
  %SCRIPTS%
  %STYLES%
</head>
<body></body>
</html>
