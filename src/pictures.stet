// Takes everything but the picture out of a photograph's file.
