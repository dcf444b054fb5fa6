<!doctype html>
<html lang="en">
<head>
  <meta charset="utf-8">
  <meta name="viewport" content="width=device-width, initial-scale=1">
  <title>Three Tales, One Braid</title>
  <meta name="description" content="Grandmother tells three tales while she braids your hair. Carry things between them, and mend all three before school.">
  <link rel="icon" href="/icon.svg">
  %SCRIPTS%
  %STYLES%
</head>
<body></body>
</html>
