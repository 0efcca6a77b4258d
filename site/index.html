<!doctype html>
<html lang="en">
<head>
  <meta charset="utf-8">
  <meta name="viewport" content="width=device-width, initial-scale=1">
  <title>Nobody Mention the Elephant</title>
  <meta name="description" content="A puzzle about a family in which everyone knows the secret, and nobody knows that they do.">
  %SCRIPTS%
  %STYLES%
</head>
<body></body>
</html>
