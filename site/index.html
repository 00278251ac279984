<!doctype html>
<html lang="en">
<head>
  <meta charset="utf-8">
  <meta name="viewport" content="width=device-width, initial-scale=1">
  <meta name="description" content="Match a museum's old register with the objects in storage, and rebuild its scattered sets.">
  <title>Old Register, Present Shelves</title>
  %SCRIPTS%
  %STYLES%
</head>
<body></body>
</html>
