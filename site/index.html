<!doctype html>
<html lang="en">
<head>
  <meta charset="utf-8">
  <meta name="viewport" content="width=device-width, initial-scale=1">
  <title>No Change, Go Together</title>
  <meta name="description" content="Work as a Lagos minibus conductor who is short of small notes, and start friendships and feuds by giving strangers one banknote to split.">
  <link rel="icon" href="/icon.svg">
  %SCRIPTS%
  %STYLES%
</head>
<body></body>
</html>
