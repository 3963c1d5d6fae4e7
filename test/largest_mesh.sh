#!/bin/sh
# Checks a mesh of about 970,000 vertices, which is nearly the most that --max-vertices allows.
exec "$(dirname "$0")/saved_meshes.py" 0.00103
