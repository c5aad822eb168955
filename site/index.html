<!doctype html>
<html lang="en">
<head>
  <meta charset="utf-8">
  <meta name="viewport" content="width=device-width, initial-scale=1">
  <title>Swedish Words That Join</title>
  <meta name="description" content="A drill on Swedish compound words, using your team's own glossary.">
  %SCRIPTS%
  %STYLES%
</head>
<body></body>
</html>
