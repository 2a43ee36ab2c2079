# Accreditation Scope Recheck

An HTTP service that recomputes laboratories' uncertainty budgets when a reference certificate changes. SPEC.md describes it.
