# Device Admission Console

An HTTP service on Postgres that decides which plugged-in devices a lab's workstations may use.
