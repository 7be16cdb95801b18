<!doctype html>
<html lang="en">
<head>
  <meta charset="utf-8">
  <meta name="viewport" content="width=device-width, initial-scale=1">
  <title>The Letters Come Round Again</title>
  <meta name="description" content="A word puzzle with a steamroller. Set one ring of letters to finish every poster in the street.">
  %SCRIPTS%
  %STYLES%
</head>
<body></body>
</html>
