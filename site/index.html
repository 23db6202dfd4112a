<!doctype html>
<html lang="en">
<head>
  <meta charset="utf-8">
  <meta name="viewport" content="width=device-width, initial-scale=1">
  <meta name="description" content="Turn a jump's height and duration into platformer constants, and check it against a gap frame by frame.">
  <meta name="color-scheme" content="dark">
  <link rel="icon" href="/icon.svg">
  <title>Tune the Jump</title>
  %SCRIPTS%
  %STYLES%
</head>
<body></body>
</html>
