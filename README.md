# Joint Cell Tracing

A TCP server where researchers merge and split fragments of nerve cells together.
