# Seismic record window server

An HTTP service that indexes overlapping uploads from seismic stations, and serves the original
records for any window of time.
