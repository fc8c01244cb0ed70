stet 55

// These are a user's programs, which only compile in a project that has added the package. This file
// keeps them out of the package's own checks. test/helpers/user_project.sh makes that project.
