# Grafted Vine Certification

An HTTP service that certifies batches of grafted vines. See SPEC.md and NOTES.md.
