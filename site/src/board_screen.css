/* A zone's name can be as long as America/Argentina/Buenos_Aires. */
.time-zone { overflow-wrap: anywhere }
