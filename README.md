# tinysync

Brings a distant copy of a transcript up to date over a thin link. See SPEC.md.
