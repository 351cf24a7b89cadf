# Library Book Drop Reconciler

An HTTP service that turns the scans of a library's return kiosks into fines and ready holds.
