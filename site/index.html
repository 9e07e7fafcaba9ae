<!doctype html>
<html lang="en">
<head>
  <meta charset="utf-8">
  <meta name="viewport" content="width=device-width, initial-scale=1">
  <title>Where the Branches Land</title>
  <meta name="description" content="A tree surgeon's site survey. Walk round the tree, say what lies beneath each side, and get the crew's job sheet.">
  <link rel="icon" href="./icon.svg">
  %SCRIPTS%
  %STYLES%
</head>
<body></body>
</html>
