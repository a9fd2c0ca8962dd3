# What the scripts here share. It has no #! line, so it isn't run as one of them.

# The scripts send the program's output to the file `out`.
expect_line() {
  grep -qxF -- "$1" out || { echo "expected '$1', but got:"; tail -n 7 out; exit 1; }
}

# An order's fields for the largest count of one part, loose and as a set, and a sheet's fields for
# one that they fit.
tiles='"parts": [{"name": "tile", "width": 20, "height": 10, "count": 10000}]'
tile_set="\"sets\": [{\"name\": \"floor\", $tiles}]"
board='"material": "oak", "width": 3000, "height": 1500'
