# Band plan editor

A full-screen terminal editor for a radio band plan that's kept in a text file.

    stet build
    tmp/main FILE

## The file
Each line is `block LOW HIGH RASTER DUPLEX LABEL`, with the numbers in whole hertz. DUPLEX is the signed distance to the partner, or `-` for none. Below a block, `channel NUMBER LABEL` labels one of its channels. A line that begins with `#` is a comment.
