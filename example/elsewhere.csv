SAME,032*
UGC,NV*
