<!doctype html>
<html lang="en">
<head>
  <meta charset="utf-8">
  <meta name="viewport" content="width=device-width, initial-scale=1">
  <title>Mopping Up the Dark</title>
  <meta name="description" content="A sandbox where night is wet ink, and hapless cleaners mop it out of a skyscraper.">
  %SCRIPTS%
  %STYLES%
</head>
<body></body>
</html>
