<!doctype html>
<html lang="en">
<head>
  <meta charset="utf-8">
  <meta name="viewport" content="width=device-width, initial-scale=1">
  <title>Download Now or in Port</title>
  <meta name="description" content="Plan which messages from home to download at sea, and keep enough data for the calls you’ve promised.">
  %SCRIPTS%
  %STYLES%
</head>
<body></body>
</html>
