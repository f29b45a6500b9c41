<!doctype html>
<html lang="en">
<head>
  <meta charset="utf-8">
  <meta name="viewport" content="width=device-width, initial-scale=1">
  <title>The Unlucky Toast Test</title>
  <meta name="description" content="Think you're cursed? Drop your wins and losses as toast, and get the exact odds of your worst streak.">
  <link rel="icon" href="/toast.svg">
  %SCRIPTS%
  %STYLES%
</head>
<body></body>
</html>
