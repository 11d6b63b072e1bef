# Closing Holes in the Band

An HTTP service on Postgres that removes or adds a performer across a whole marching show.
