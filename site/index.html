<!doctype html>
<html lang="en">
<head>
  <meta charset="utf-8">
  <meta name="viewport" content="width=device-width, initial-scale=1">
  <title>Turning at the Hedge</title>
  <meta name="description" content="A shading puzzle of winding furrows, whose lists may be read from either end.">
  %SCRIPTS%
  %STYLES%
</head>
<body></body>
</html>
