<!doctype html>
<html lang="en">
<head>
  <meta charset="utf-8">
  <!-- The build's own policy lets these reach any https site, but only pictures need to. -->
  <meta http-equiv="Content-Security-Policy" content="connect-src 'self'; media-src 'self'; frame-src 'self'">
  <meta name="viewport" content="width=device-width, initial-scale=1">
  <title>Pennypost, an email newsletter composer</title>
  <link rel="icon" href="icon.svg">
  %SCRIPTS%
  %STYLES%
</head>
<body></body>
</html>
