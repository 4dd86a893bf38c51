<!doctype html>
<html lang="en">
<head>
  <meta charset="utf-8">
  <meta name="viewport" content="width=device-width, initial-scale=1">
  <title>Live Caption Correction Rules</title>
  <meta name="description" content="Build word corrections for live captions, and see what they fix, break and delay.">
  %SCRIPTS%
  %STYLES%
</head>
<body></body>
</html>
