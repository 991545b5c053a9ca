# Joint Cut Release Station

A TCP server that feeds each timber beam's operations to saw stations, one at a time.
