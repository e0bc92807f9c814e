# Glazes From Your Shelf

An HTTP service that shows potters each posted glaze recipe reworked for the materials they own, with a note of how close the chemistry comes.
