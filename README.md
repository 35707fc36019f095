# Band plan editor

A full-screen terminal editor for a radio band plan that's kept in a text file.

    stet build
    tmp/main FILE

## The file
Each line is `block LOW HIGH RASTER LABEL`, with the numbers in whole hertz. A line that begins with `#` is a comment.
