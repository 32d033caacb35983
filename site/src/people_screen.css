/* A row's buttons go below its name before they squeeze it. */
.list .wraps { min-width: 8rem }
