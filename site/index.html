<!doctype html>
<html lang="en">
<head>
  <meta charset="utf-8">
  <meta name="viewport" content="width=device-width, initial-scale=1">
  <title>Grow One Perfect Crystal</title>
  <meta name="description" content="Herd a rain of atoms into one lattice, melting out flaws with a warm fingertip before they're buried.">
  <meta name="theme-color" content="#05070f">
  <link rel="icon" href="/icon.svg">
  %SCRIPTS%
  %STYLES%
</head>
<body></body>
</html>
