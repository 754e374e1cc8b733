# Routines that many of the viewer's bugs pass through.
module codec
function copy_*
