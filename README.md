# Inherited Container Files

An HTTP service on Postgres that follows container images through their parents, to find where a
faulty file is still visible, merely buried or already replaced. So far it only has accounts.
