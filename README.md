# Earth Dug, Hauled and Packed

An HTTP service on Postgres that reconciles truckloads of soil with aerial surveys.
