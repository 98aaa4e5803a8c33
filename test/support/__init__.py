"""What the scripts in test/ share. None of it uses the server's code."""
